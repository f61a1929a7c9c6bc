.unsaved { display: flex; gap: 6px; align-items: center; margin: 0; color: #ff9583; white-space: nowrap }

.trouble {
  grid-column: 1 / -1;
  max-width: none;
  margin: 0;
  padding: 8px 14px;
  border: 1px solid #ff9583;
  border-radius: var(--radius);
  font-size: 0.9rem;
}
