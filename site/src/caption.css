.caption {
  position: absolute;
  inset: 8px 8px auto;
  width: fit-content;
  margin: 0 auto;
  padding: 4px 14px;
  border-radius: 14px;
  background: #100f24b8;
  color: #e6e2ff;
  text-align: center;
  text-wrap: balance;
}

.notice { background: var(--notice); color: #241500 }
