.editor { display: grid; grid-template-columns: minmax(0, 1fr) auto; gap: 0.6rem; }
.tools { display: flex; gap: 0.15rem; align-items: center; }

textarea {
  width: 100%;
  min-height: 0;
  max-height: 11rem;
  padding: 0.45rem 1rem;
  border-radius: 0.8rem;
  font-size: 1.7rem;
  line-height: 1.6;
  background: var(--card);
  resize: none;
}
