# Good File From Bad Copies

A UDP server that combines damaged receptions of a shortwave data broadcast. SPEC.md says what it's for.
