// Recognizes the prompt that marks a typed line in the transcript of a session.

const user_ends = ascii_set(" :")
const prompt_ends = ascii_set("$#")

// Returns the size of the prompt that `line` begins with: `$ `, `ann@host:~$ `, `[ann@host ~]# ` or
// PowerShell's `PS C:\> `. A bare `# `, `% ` or `> ` isn't one, since comments and output often
// begin like that.
pub fn size(line: Str) -> Size? {
  if is_powershell(line) { return line.find_or_end('>') + 1 }

  (before, some(after)) = line.cut_in(prompt_ends) else return none
  if not (after.is_empty() or after.starts_with(" ")) { return none }

  (user, _) = before.cut_in(user_ends)
  folder = before[user.size..]
  has_folder = folder.starts_with(":~")
    or folder.starts_with(":/")
    or (user.starts_with("[") and before.ends_with("]"))
  is_prompt = if before.is_empty() { line.starts_with("$") } else { user.has('@') and has_folder }
  if is_prompt { before.size + 1 } else { none }
}

pub fn is_powershell(line: Str) -> Bool {
  (before, some(_)) = line.cut('>') else return false
  folder = before.strip_prefix("PS ") else return before == "PS"
  folder.is_empty() or folder.starts_with("/") or folder.get(1) == ':'
}

expect size("PS> ls") == 3 and size("PS /home> ls") == 9 and size("PS see <a>") is none
expect size("$ ls") == 1 and size("$") == 1
expect size("ann@shell:~/app (demo)$ ls") == 23 and size("[root@host ~]# ls") == 14

expect ["$HOME/x", "# ls", "% ls", "> ls", " $ ls", "ann@example.com: 5$ due"].all(
  line => size(line) is none
)
