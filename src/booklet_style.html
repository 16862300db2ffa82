<style>
  @page { margin: 12mm; }
  body { margin: 0 auto; max-width: 186mm; font: 10pt/1.35 sans-serif; overflow-wrap: anywhere; }
  h1 { font-size: 16pt; }
  h2 { font-size: 13pt; break-after: avoid; }
  h3 { margin: 0; font-size: 11pt; }
  section + section { break-before: page; }
  svg { display: block; }
  .card, figure {
    display: inline-block; vertical-align: top; margin: 0 4mm 4mm 0; break-inside: avoid;
  }
  .card { width: 80mm; padding: 3mm; border: 0.2mm solid; }
  .card p { margin: 1mm 0; }
  figcaption { font-size: 8pt; }
  table { width: 100%; border-collapse: collapse; }
  th, td { padding: 0.4mm 1mm; border-top: 0.1mm solid #aaa; text-align: right; white-space: nowrap; }
  tr > :first-child { text-align: left; }
  td + td { font-weight: bold; }
</style>
