.locks { display: block; break-inside: avoid }
.locks p { margin: 0 }

@media print {
  .locks { margin-bottom: 0.7rem }
}
