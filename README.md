# orgdiff

Reconciles a department's official position tree with its bilingual staff directory.
