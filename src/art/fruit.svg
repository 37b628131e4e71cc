<defs>
<!-- Each fruit stands on its origin, and is at most 40 wide and 46 tall. Their shapes differ, so that a page can be photocopied. -->
<g id="strawberry" stroke-width="1.3" stroke-linejoin="round">
  <path d="M0-1C-7-3-16-15-15-24C-14-32-6-33 0-31C6-33 14-32 15-24C16-15 7-3 0-1Z" fill="#ee4056" stroke="#8c1527"/>
  <path d="M-9-22v1M0-22v1M9-22v1M-5-15v1M5-15v1M0-8v1" stroke="#fff3b8" stroke-width="2.2" stroke-linecap="round"/>
  <path d="M0-27L-5-25L-6-29L-13-30L-7-33L-8-37L-2-35L0-40L2-35L8-37L7-33L13-30L6-29L5-25Z" fill="#4caf50" stroke="#245c27"/>
</g>
<g id="lemon" stroke-width="1.3" stroke-linejoin="round">
  <path transform="translate(0 -16) rotate(-28)" d="M-21 0Q-21-3-17-4.5C-11-17 11-17 17-4.5Q21-3 21 0Q21 3 17 4.5C11 17-11 17-17 4.5Q-21 3-21 0Z" fill="#fff056" stroke="#8f7c00"/>
  <path d="M-11-18Q-7-25 1-26" fill="none" stroke="#fff" stroke-width="2.4" stroke-linecap="round"/>
  <path d="M3-8h.1M8-12h.1M2-13h.1" stroke="#c2ab13" stroke-width="1.6" stroke-linecap="round"/>
</g>
<g id="banana" stroke-width="1.3" stroke-linejoin="round">
  <path d="M-19-9C-4-10 8-18 9-33L8-39L13-40L14-34C26-14 6 6-18-5Z" fill="#ffce33" stroke="#7d5a00"/>
  <path d="M-14-7C2-5 14-14 13-29" fill="none" stroke="#c99700"/>
  <path d="M8-39L13-40L13.5-37L8.5-36ZM-19-9L-16-9L-15.5-4L-18-5Z" fill="#5d3f12" stroke="#5d3f12"/>
</g>
<g id="apple" stroke-width="1.3" stroke-linejoin="round">
  <path d="M0-29C-9-37-19-31-18.5-19C-18-8-10 2 0-2C10 2 18-8 18.5-19C19-31 9-37 0-29Z" fill="#d9342b" stroke="#77150f"/>
  <path d="M0-28Q0-35-3-39" fill="none" stroke="#5d3f12" stroke-width="2.4" stroke-linecap="round"/>
  <path d="M1-34Q4-43 13-41Q10-33 1-34Z" fill="#58b647" stroke="#245c27"/>
  <path d="M-13-18Q-14-25-9-27" fill="none" stroke="#ffc4bd" stroke-width="2.4" stroke-linecap="round"/>
</g>
<g id="pear" stroke-width="1.3" stroke-linejoin="round">
  <path d="M0-39C-8-39-6-29-11-23C-20-13-15-.7 0-.7C15-.7 20-13 11-23C6-29 8-39 0-39Z" fill="#b5d84a" stroke="#4f6b10"/>
  <path d="M0-38Q0-42 4-44.5" fill="none" stroke="#5d3f12" stroke-width="2.4" stroke-linecap="round"/>
  <path d="M-10-10Q-11-15-7-19" fill="none" stroke="#f2fbd0" stroke-width="2.4" stroke-linecap="round"/>
</g>
<g id="pineapple" stroke-width="1.3" stroke-linejoin="round">
  <path d="M-5-27L-15-35L-8-35L-11-43L-4-39L0-46L4-39L11-43L8-35L15-35L5-27Z" fill="#35a05a" stroke="#17522b"/>
  <rect x="-13" y="-30" width="26" height="29.3" rx="11" fill="#f5a623" stroke="#7a4a05"/>
  <path d="M-11-25L11-5M-13-16L4-1M-4-30L13-15M11-25L-11-5M13-16L-4-1M4-30L-13-15" stroke="#9a5f08" stroke-width="1"/>
</g>
<g id="watermelon" stroke-width="1.3" stroke-linejoin="round">
  <ellipse cy="-18.2" rx="19.3" ry="17.5" fill="#7fcf7a" stroke="#17522b"/>
  <path d="M0-34V-2M-4-34C-11-26-11-10-4-2M4-34C11-26 11-10 4-2M-10-32C-19-24-19-12-10-4.5M10-32C19-24 19-12 10-4.5" fill="none" stroke="#1f7038" stroke-width="3" stroke-linecap="round"/>
  <path d="M0-35Q0-41 5-40" fill="none" stroke="#5d3f12" stroke-width="2.2" stroke-linecap="round"/>
</g>
<g id="unit" stroke="#2b333d" stroke-width="1.3" stroke-linejoin="round">
  <circle cy="-35" r="5.5" fill="none" stroke-width="3.2"/>
  <path d="M-15-31H15L19.3-.7H-19.3Z" fill="#46525f"/>
</g>
</defs>
