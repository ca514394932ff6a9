<style>
:root { color-scheme: light dark; --faint: #6b6258; --link: #8a3b12; --rule: #d9d0c3; }
body { max-width: 42rem; margin: 0 auto; padding: 1rem 1.25rem 3rem; font: 1.1rem/1.5 Georgia, serif; background: #fcf9f3; color: #26211b; overflow-wrap: break-word; }
@media (prefers-color-scheme: dark) {
  :root { --faint: #aaa094; --link: #f0b083; --rule: #463f37; }
  body { background: #1d1a16; color: #ebe4d9; }
}
a { color: var(--link); }
header { border-bottom: 1px solid var(--rule); color: var(--faint); font-size: .95rem; }
header p { margin: .4rem 0; }
h2 { margin: 1.75rem 0 .5rem; font-size: 1.15rem; }
ul { margin: 0; padding: 0; list-style: none; }
li { margin: .5rem 0; }
li li { margin: .25rem 0; padding-left: .9rem; border-left: 2px solid var(--rule); font-size: .95rem; }
summary { cursor: pointer; }
small { color: var(--faint); white-space: nowrap; }
</style>
