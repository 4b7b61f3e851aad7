.editor {
  overflow: hidden; border: 1px solid var(--rule); border-radius: 12px;
  background: var(--screen); color: var(--foreground);
}
