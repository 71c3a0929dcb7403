.script {
  max-height: 10rem;
  font: italic 1.05rem / 1.35 var(--font-heading);
}
