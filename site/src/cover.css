.cover {
  container-type: size;
  position: relative;
  width: 100%;
  aspect-ratio: 2 / 3;
  border-radius: 2px 6px 6px 2px;
  background:
    linear-gradient(90deg, #0005, #fff2 2.5%, #0003 5.5%, #fff1 8%, transparent 14%),
    repeating-linear-gradient(#ffffff08 0 1px, transparent 1px 3px),
    var(--cloth);
  box-shadow: 0 1px 2px #0004, 0 8px 14px -8px #0008;
  color: #f7e9c6;
}

.frame {
  position: absolute;
  inset: 7cqw 6cqw 7cqw 12cqw;
  display: grid;
  grid-template: 1fr auto / minmax(0, 1fr);
  align-items: center;
  padding: 8cqw 3cqw;
  overflow: hidden;
  border: 1px solid #f7e9c666;
  font-family: var(--font-heading);
  line-height: 1.15;
  text-align: center;
  overflow-wrap: break-word;
}

.title { font-size: 12.5cqw; font-weight: 600 }
.author { font-size: 6.5cqw; letter-spacing: 0.08em; text-transform: uppercase }

.cloth-wine { --cloth: #7a2636 }
.cloth-forest { --cloth: #2c523a }
.cloth-navy { --cloth: #24385e }
.cloth-ochre { --cloth: #87611a }
.cloth-plum { --cloth: #54325c }
.cloth-teal { --cloth: #1c5a5e }
.cloth-rust { --cloth: #974322 }
.cloth-slate { --cloth: #3d444d }
