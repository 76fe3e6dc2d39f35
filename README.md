# Who Is Worth Following

An HTTP link-sharing service that suggests a small set of accounts bringing a reader the most
stories soonest, and shows which current follows add nothing. SPEC.md is the brief.
