.setting {
  display: flex;
  align-items: center;
  gap: 0.5rem;
  font-size: 0.8rem;
  font-weight: 400;
  white-space: nowrap;
}

input[type="range"] { width: 6rem; min-height: 0 }
output { min-width: 4.3rem; font-weight: 600; font-variant-numeric: tabular-nums }
select { width: auto; height: 1.7rem; min-height: 0; padding-block: 0; font-size: inherit }
