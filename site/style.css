@import "stet/look";

@palette { color: #e9a23b; gray: warm }

.game {
  display: grid;
  height: 100dvh;
}

.stage {
  position: relative;
  min-width: 0;
  min-height: 0;
}

.stage > canvas {
  position: absolute;
  width: 100%;
  height: 100%;
  cursor: pointer;
  touch-action: manipulation;
  user-select: none;
  -webkit-tap-highlight-color: transparent;
}
