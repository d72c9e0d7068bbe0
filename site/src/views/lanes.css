.lanes { padding-bottom: 2px }

.lane {
  position: relative;
  height: var(--lane-height);
  background: linear-gradient(#232f29, #232f29) center / 100% 1px no-repeat;
}

.name { position: absolute; right: calc(100% + 0.7rem); font-size: 0.68rem; line-height: var(--lane-height) }

i {
  position: absolute;
  top: 50%;
  width: calc(var(--lane-height) * 0.66);
  aspect-ratio: 1;
  translate: -50% -50%;
  border: 1.5px solid;
  border-radius: 50%;
  background: #131c18;
}

.noted { background: currentColor; box-shadow: 0 0 6px }
.lane-unsure .expected { border-style: dotted; opacity: 0.75 }
