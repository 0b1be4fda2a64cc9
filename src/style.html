<style>
  @page { size: letter; margin: 0.7in; }
  body { max-width: 7in; margin: 0 auto; font: 11pt/1.35 Georgia, serif; }
  h1, h2, header, footer, table, .callout, .hanger { font-family: Helvetica, Arial, sans-serif; }
  h1 { font-size: 16pt; margin: 0.7em 0 0.5em; }
  h2 { font-size: 12pt; margin: 1em 0 0.3em; }
  p, ul { margin: 0.6em 0; }
  address { font-style: normal; }
  header { border-bottom: 2px solid; padding-bottom: 0.4em; }
  footer { border-top: 1px solid; margin-top: 1em; padding-top: 0.4em; }
  .callout { border: 2px solid; padding: 0.6em; font-weight: bold; }
  .box { display: inline-block; width: 0.9em; height: 0.9em; border: 1px solid; }

  .letter + .letter { break-before: page; }
  .letter address { min-height: 0.9in; margin-left: 0.3in; }
  .date { text-align: right; }
  .answer { break-inside: avoid; }
  .blank { width: 4.5in; margin-top: 2.8em; border-top: 1px solid; font-size: 9pt; }

  /* Two to a page, with a dashed line to cut along. */
  .hanger {
    display: inline-block; box-sizing: border-box; width: 3.4in; min-height: 8.5in;
    padding: 0.25in; border: 1px dashed; vertical-align: top; break-inside: avoid;
  }
  .hanger address { font-size: 14pt; font-weight: bold; text-align: center; }
  .hole { width: 1.3in; height: 1.3in; margin: 0.3in auto; border: 1px dashed; border-radius: 50%; }

  .crew + .crew { break-before: page; }
  table { width: 100%; border-collapse: collapse; font-size: 9.5pt; }
  th, td { padding: 0.35em 0.5em; border: 1px solid #777; text-align: left; vertical-align: top; }
  tr { break-inside: avoid; }
  td ul { margin: 0; padding-left: 1.2em; }

  @media screen { section { margin: 0.5in 0; } }
</style>
