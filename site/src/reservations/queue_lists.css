.queue li > div { flex: 1; min-width: 0; overflow-wrap: anywhere; }
.queue small { white-space: normal; }
