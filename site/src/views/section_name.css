.section-name { font-size: 0.88rem; font-weight: 600; overflow-wrap: break-word }
i {
  display: inline-block;
  width: 0.6em;
  height: 0.6em;
  margin-inline-end: 0.45em;
  border-radius: 50%;
}
