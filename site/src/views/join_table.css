.score {
  display: inline-grid;
  grid-template-columns: 5rem 2.8rem;
  align-items: center;
  text-align: end;
}

.score meter { width: 100%; }
