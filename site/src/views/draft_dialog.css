.draft { width: 56rem; }
.form-bar { --field-width: 8rem; }
