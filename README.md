# Export Credit Messages

A library for Go that reads a bank's letter of credit and its amendments, and writes the terms now in force. It's being built: see SPEC.md and NOTES.md.
