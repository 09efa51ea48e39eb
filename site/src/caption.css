.caption {
  position: absolute;
  inset: 8px 8px auto;
  width: fit-content;
  margin: 0 auto;
  padding: 4px 14px;
  border-radius: 14px;
  background: #100f24b8;
  color: #e6e2ff;
  text-align: center;
  text-wrap: balance;
}

.notice { background: var(--notice); color: #241500 }

@media (max-width: 38rem) {
  .caption { font-size: 0.875rem }
}

@media (max-height: 32rem) and (orientation: landscape) {
  .caption { top: 2px; padding-block: 1px; font-size: 0.8rem }
}
