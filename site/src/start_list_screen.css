@media print { .print { display: none } }
