h2 { outline: none }
ul { --cell: 30px; display: grid; gap: 14px; margin: 16px 0; padding: 0; list-style: none }
li { display: grid; grid-template-columns: 60px 1fr; align-items: center; gap: 14px; margin: 0 }
p { margin: 0 }
b { display: block }
.help { width: 38rem }

/* Two columns let a laptop show all of it. */
@media (min-width: 1200px) {
  .help { width: 68rem; max-width: none }
  ul { display: block; columns: 2; column-gap: 28px; margin-bottom: 2px }
  li { padding-bottom: 14px; break-inside: avoid }
}
