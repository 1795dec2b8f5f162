.form-bar { --field-width: 9rem; }
