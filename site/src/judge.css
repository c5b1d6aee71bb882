/* Its width is fixed, so that what it says can't wrap the heading and move the pairs. */
.progress { display: flex; align-items: center; gap: 0.75rem; width: min(18rem, 100%); color: var(--plain); white-space: nowrap; }
progress { flex: 1; width: 0; height: 0.75rem; border: 1px solid var(--plain); background: var(--plate); }
progress::-webkit-progress-bar { height: 100%; background: var(--plate); }
progress::-webkit-progress-value { height: 100%; border-radius: 0; }

.pair { display: grid; grid-template-columns: 1fr; gap: 0.5rem; height: auto; cursor: pointer; }
.shapes { display: grid; grid-template-columns: 1fr 1fr; gap: 0.5rem; }
.prompt { color: var(--plain); text-align: center; }

/* These keep their height whatever they say. A page that got shorter could scroll the pairs. */
.take-back { display: flex; align-items: center; gap: 0.75rem; min-height: 2.75rem; }
.take-back button { flex: none; }
.feedback { align-content: center; min-height: 3.6em; line-height: 1.2; color: var(--plain); text-align: center; }
.feedback strong { color: var(--you); font-weight: 500; }

@media (hover: hover) {
  .pair:hover { border-color: var(--you); box-shadow: 0 0 0 1px var(--you); }
}

@media (prefers-reduced-motion: no-preference) {
  .shapes { animation: appear 0.3s ease-out; }
}

@keyframes appear { from { opacity: 0; scale: 0.94; } }
