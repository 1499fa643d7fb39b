.controls { display: flex; align-items: center; padding-bottom: 0.5rem; }
.buttons { display: flex; justify-content: flex-end; padding-right: 0.75rem; }

/* The thumb's middle stops half its width short of each end, so the track overhangs by that much. */
input { display: block; width: calc(100% + 16px); max-width: none; margin: 0 -8px; }

@media (width < 1000px) {
  .rewind { display: none; }
}
