.overlay { width: 46rem; max-width: calc(100vw - 20px); padding-top: 0; color: var(--cream); scroll-padding-top: 5rem }

/* Close stays in reach, since a phone has no Escape key. */
header {
  position: sticky;
  top: 0;
  z-index: 1;
  display: flex;
  gap: 16px;
  align-items: center;
  justify-content: space-between;
  margin: 0;
  padding: 14px 0 10px;
  background: var(--night);
}

h2 { margin: 0; font: 1.8rem/1.2 var(--serif) }
