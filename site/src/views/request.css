.request { display: grid; gap: 0.3rem; }
p { font-size: 0.9rem; line-height: 1.4; }

.ends {
  display: grid;
  grid-template-columns: minmax(0, 1fr) auto minmax(0, 1fr);
  align-items: center;
  gap: 0.4rem;
  margin-top: 0.3rem;
}
