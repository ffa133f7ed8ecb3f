<style>
:root { color-scheme: light dark; --paper: #fffaf2; --ink: #33261d; --soft: #6f5d50; --line: #e3d5c2; --accent: #a23f1c; }
@media (prefers-color-scheme: dark) {
  :root { --paper: #211b17; --ink: #f3e9dc; --soft: #bcab9b; --line: #4a3e35; --accent: #f2a172; }
}
body { max-width: 56rem; margin: 0 auto; padding: 1.5rem 1.25rem 3rem; background: var(--paper); color: var(--ink); font: 1.1rem/1.55 Georgia, serif; }
h1 { margin: 0.75rem 0 0.25rem; font-size: 2.2rem; line-height: 1.15; }
h2 { margin: 2rem 0 0.5rem; padding-top: 1rem; border-top: 1px solid var(--line); }
h3 { margin: 0.5rem 0; color: var(--soft); font: 600 0.8rem system-ui, sans-serif; letter-spacing: 0.08em; text-transform: uppercase; }
a, b { color: var(--accent); }
ul, ol { margin: 0; padding-left: 1.3rem; }
li { margin: 0.35rem 0; }
ol li { margin-bottom: 0.8rem; }
nav { display: flex; flex-wrap: wrap; gap: 0.4rem; margin: 0.6rem 0; font: 0.9rem system-ui, sans-serif; }
nav a { padding: 0.4rem 0.8rem; border: 1px solid var(--line); border-radius: 1rem; color: inherit; text-decoration: none; }
nav a:hover, nav a[aria-current] { border-color: var(--accent); }
nav a[aria-current] { background: var(--accent); color: var(--paper); }
.yield, .withheld, footer { color: var(--soft); }
.remark { padding-left: 0.8rem; border-left: 3px solid var(--accent); font-style: italic; }
.shopping { columns: 15rem; }
.shopping li { margin: 0 0 0.35rem; break-inside: avoid; }
footer { margin-top: 2rem; font-size: 0.9rem; }
@media (min-width: 44rem) { .part { display: grid; grid-template-columns: 2fr 3fr; gap: 2rem; } }
@media print { nav, .home { display: none; } }
</style>
