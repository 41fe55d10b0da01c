.briefing { display: flex; flex-wrap: wrap; align-items: center; gap: 8px 24px; margin-bottom: 10px }
hgroup { flex: 1 1 320px }
h2 { margin: 0; font-size: 1.35rem; font-weight: 800 }
.badge { margin-left: 10px; background: #efe1c6; vertical-align: middle }
p { margin: 0; color: var(--soft-ink) }

ol { display: flex; flex-wrap: wrap; row-gap: 4px; margin: 0; padding: 0; list-style: none }
li {
  margin: 0 -5px 0 0;
  padding: 5px 17px 5px 19px;
  background: #efe1c6;
  clip-path: polygon(0 0, calc(100% - 9px) 0, 100% 50%, calc(100% - 9px) 100%, 0 100%, 9px 50%);
  font-size: 13px;
  line-height: 1.25;
}
li.rough { background: #ffcd6b }
small { display: block; color: inherit; font-size: 11px }

/* A fresh errand's route can be long. To keep it beside the title, the score may go below that. */
.storyless hgroup { flex-basis: 220px }
.storyless h2 { display: flex; flex-wrap: wrap; align-items: center; column-gap: 10px }
.storyless .badge { margin: 0 }
.storyless li { padding-inline: 14px 12px }

/* Each row of the route pushes the bags toward the strip. */
@media (max-width: 600px) {
  li { padding-inline: 14px 12px }
}
