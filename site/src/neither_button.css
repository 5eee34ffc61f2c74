.count { white-space: nowrap }

@media print { button { display: none } }
