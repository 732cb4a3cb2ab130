<style>
/* A browser would print the date and the file's name in a page's own margin, so this one is padding.
   It has to be 10mm, and the rest allows for rounding. There's none at the bottom, where it could
   spill onto a blank page. */
@page { margin: 0 }
body { margin: 0; --margin: 11mm }
section {
  width: calc(var(--paper-width) - 2 * var(--margin));
  height: calc(var(--paper-height) - 2 * var(--margin));
  padding: var(--margin) var(--margin) 0;
  display: grid;
  grid-template-columns: repeat(var(--across), minmax(0, 1fr));
  grid-template-rows: repeat(var(--down), minmax(0, 1fr));
  gap: 6mm;
  break-inside: avoid;
}
section + section { break-before: page }
figure { margin: 0; display: flex; flex-direction: column; justify-content: center }
figure > svg { width: 100%; min-height: 0 }
figcaption { flex: none; font: 12pt/6mm sans-serif; text-align: center; white-space: nowrap }
</style>
