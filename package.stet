stet 55 sha384:26ddffcae810c9e652173bd82c143449b901fbec22662ef3d37be99e9c436ea6b13803723d2f2c6d0cbd96cded67af8a

// All that this program may access. If its code needs more, stet check says what to add.
limits src/main.stet
  may edit $--out
  // --out can't go through a link whose name is listed here, so list no more than the pictures'
  // names. README.md has the same list.
  may edit easy-*-riddle.svg, easy-*-key.svg, easy-*-key-*.svg
  may edit medium-*-riddle.svg, medium-*-key.svg, medium-*-key-*.svg
  may edit hard-*-riddle.svg, hard-*-key.svg, hard-*-key-*.svg
  may edit worksheet-*-key.svg, worksheet-*-key-*.svg, worksheet-*-answers.svg
  may edit worksheet-*-pupils.svg, worksheet-*-pupils-*.svg
