.notebook { display: flex; flex-direction: column; padding-block: 0.3rem 0; }
.notebook :global([role="tablist"]) { flex: none; }
.notebook :global([role="tabpanel"]) { position: relative; margin: 0 -0.6rem; padding: 0 0.6rem 0.6rem; overflow-y: auto; }
h3 { margin: 0.8rem 0 0; font-size: 1.02rem; }
p { margin: 0.25rem 0 0; line-height: 1.3; }
