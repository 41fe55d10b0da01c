.briefing { display: flex; flex-wrap: wrap; align-items: center; gap: 8px 24px; margin-bottom: 10px }
hgroup { flex: 1 1 320px }
h2 { margin: 0; font-size: 1.35rem; font-weight: 800 }
.badge { margin-left: 10px; background: #efe1c6; vertical-align: middle }
p { margin: 0; color: var(--soft-ink) }

ol { display: flex; flex-wrap: wrap; row-gap: 4px; margin: 0; padding: 0; list-style: none }
li {
  margin: 0 -5px 0 0;
  padding: 5px 17px 5px 19px;
  background: #efe1c6;
  clip-path: polygon(0 0, calc(100% - 9px) 0, 100% 50%, calc(100% - 9px) 100%, 0 100%, 9px 50%);
  font-size: 13px;
  line-height: 1.25;
}
li.rough { background: #ffcd6b }
small { display: block; color: inherit; font-size: 11px }

/* Each row of the route pushes the bags toward the strip. */
@media (max-width: 600px) {
  li { padding-inline: 14px 12px }
}
