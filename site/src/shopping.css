.list li { flex-wrap: nowrap }
.list b { font-weight: 500; font-variant-numeric: tabular-nums; white-space: nowrap }
.list small { white-space: normal }
.total, .total b { font-size: 1.1rem; font-weight: 700 }

.basis ul { margin: 0 }

@media screen {
  .basis { display: none }
}
