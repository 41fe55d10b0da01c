.chooser { position: relative; display: flex; align-items: center; gap: 6px }
select { width: auto }
input { width: 4.2em; text-align: center }

/* It floats, so that a laptop still shows the whole errand. */
p {
  position: absolute;
  top: calc(100% + 4px);
  left: 0;
  z-index: 3;
  margin: 0;
  padding: 4px 10px;
  border: 2px solid;
  border-radius: 8px;
  background: #fff;
  color: #b3261e;
  font-weight: 600;
  white-space: nowrap;
  pointer-events: none;
}

@media (max-width: 600px) {
  .chooser { order: 2; width: 100% }
}
