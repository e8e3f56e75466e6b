<style>
  body { font: 16px/1.5 system-ui, sans-serif; max-width: 64rem; margin: 2rem auto; padding: 0 1rem; color: #1c2430 }
  nav a { margin-right: 1rem }
  table { border-collapse: collapse; width: 100% }
  th, td { text-align: left; vertical-align: top; padding: .4rem .8rem .4rem 0; border-bottom: 1px solid #d8dde4 }
  th { white-space: nowrap }
  .ranks { font-family: monospace; overflow-wrap: anywhere; color: #a32014 }
</style>
