form { max-width: none }
textarea { min-height: 7rem; max-height: 16rem; overflow: auto; font: 0.8125rem / 1.5 ui-monospace, monospace; white-space: pre }
