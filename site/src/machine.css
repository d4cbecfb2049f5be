.machine {
  display: block;
  width: 100%;
  overflow: visible;
  user-select: none;
  -webkit-user-select: none;
}
