<style>
  body { font: 1rem/1.5 system-ui, sans-serif; max-width: 72rem; margin: 2rem auto; padding: 0 1rem; }
  table { width: 100%; border-collapse: collapse; table-layout: fixed; }
  th, td { padding: .5rem .75rem; border-top: 1px solid #bbb; text-align: left; vertical-align: top; }
  td { overflow-wrap: anywhere; }
  thead th:last-child { width: 11rem; }
  td p { margin: .25rem 0 .5rem; }
  td.needs-look { background: #fff4dc; }
  p.out-of-date { border-left: 4px solid #b45309; padding-left: .5rem; }
  aside { margin: .25rem 0 .5rem 1rem; font-size: .875rem; color: #1e40af; }
  aside strong { color: #b45309; }
  mark { background: #dbeafe; }
  del { text-decoration: line-through; color: #991b1b; }
  ins { text-decoration: underline 2px; color: #166534; }
  p.label { font-size: .875rem; font-style: italic; }
  header { display: flex; flex-wrap: wrap; gap: .5rem 1rem; align-items: baseline; }
  header a { margin-right: auto; }
  input, button { font: inherit; }
  [role=alert] { color: #b91c1c; }
</style>
