@media (pointer: coarse) { .week-buttons button { min-height: 44px } }
