# doccheck

Checks the command lines in Markdown tutorials against a description of the tool that they use.
