.target {
  position: absolute;
  width: 6.2%;
  height: 8.6%;
  min-width: 0;
  min-height: 0;
  padding: 0;
  translate: -50% -50%;
  border-radius: 40%;
  background: none;
  cursor: pointer;
}

@media (hover: hover) {
  .target:hover { box-shadow: 0 0 0 2px #fffbe9; }
}
