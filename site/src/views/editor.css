.editor { display: grid; gap: 0.6rem; }

textarea {
  width: 100%;
  min-height: 0;
  max-height: 11rem;
  padding: 0.45rem 1rem;
  border-radius: 0.8rem;
  font-size: 1.7rem;
  line-height: 1.6;
  background: var(--card);
  resize: none;
}
