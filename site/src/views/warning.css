.spot { position: relative }
.covered { visibility: hidden }

.unsaved {
  position: absolute;
  inset: -0.15rem 0;
  display: flex;
  justify-content: center;
  align-items: center;
  gap: 0.6rem;
  margin: 0;
  padding-inline: 0.7rem;
  border-radius: var(--radius);
  color: var(--night);
  background: var(--alarm);
  font-size: 0.875rem;
  font-weight: 600;
  line-height: 1.25;
  text-align: start;
}
