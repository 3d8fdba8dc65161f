.helped {
  width: fit-content;
  margin-inline: auto;
  padding: 0.1em 0.6em;
  border: 1.5px solid #c99a3a;
  border-radius: 1em;
  background: #fff5d9;
  font-weight: 700;
  line-height: 1.25;
  user-select: none;
}
