.signpost {
  position: absolute;
  translate: -50% -50%;
}

svg {
  display: block;
  width: 26px;
  max-width: none;
  height: 26px;
}

span {
  position: absolute;
  bottom: 100%;
  left: 50%;
  width: max-content;
  padding: 0.1em 0.35em;
  border: 1px dashed var(--red);
  border-radius: 3px;
  background: #fbf4ded9;
  color: var(--red);
  font-size: clamp(11px, 6cqmin, 0.85rem);
  font-weight: 700;
  line-height: 1.15;
  text-align: center;
}

.below {
  top: 100%;
  bottom: auto;
}
