<style>
@page { size: A4 portrait; margin: 10mm; @top-left { content: "" } @bottom-left { content: "" } }
</style>
