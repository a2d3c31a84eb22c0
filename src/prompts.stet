// Recognizes the prompt that marks a typed line in the transcript of a session.

const user_ends = ascii_set(" :")
const prompt_ends = ascii_set("$#")
const name_ends = ascii_set(" \t()")
const version_bytes = ascii_set_where(c => c is '0'..='9' | '.' | 'a'..='z')

// Output often begins with `% `, so whether that one counts depends on the block.
pub type Kind = posix | percent | powershell

pub data Prompt { size: Size, kind: Kind }

// Returns the prompt that `line` begins with: `$ `, `ann@host:~$ `, `[ann@host ~]# `, `bash-5.1$ `,
// `% ` or PowerShell's `PS C:\> `, with or without a `(venv) ` before it. A bare `# ` or `> ` isn't
// one, since comments and output often begin like that.
pub fn find(line: Str) -> Prompt? {
  start = environment_size(line) else 0
  prompt = try find_plain(line[start..])
  Prompt { ..prompt, size: start + prompt.size }
}

fn environment_size(line: Str) -> Size? {
  rest = try line.strip_prefix("(")
  (name, _) = rest.cut_in(name_ends)
  if not name.is_empty() and rest[name.size..].starts_with(") ") { name.size + 3 } else { none }
}

fn find_plain(line: Str) -> Prompt? {
  if is_powershell(line) {
    return Prompt { size: line.find_or_end('>') + 1, kind: :powershell }
  }

  if line == "%" or line.starts_with("% ") { return Prompt { size: 1, kind: :percent } }

  (before, some(after)) = line.cut_in(prompt_ends) else return none
  if not (after.is_empty() or after.starts_with(" ")) { return none }

  (user, _) = before.cut_in(user_ends)
  folder = before[user.size..]
  has_folder = folder.starts_with(":~")
    or folder.starts_with(":/")
    or (user.starts_with("[") and before.ends_with("]"))
  is_prompt = if before.is_empty() { line.starts_with("$") } else { user.has('@') and has_folder }
  if is_prompt or is_shell_version(before) {
    Prompt { size: before.size + 1, kind: :posix }
  } else {
    none
  }
}

fn is_shell_version(text: Str) -> Bool {
  (name, some(version)) = text.cut('-') else return false
  name is "bash" | "sh"
    and version.get(0) is some('0'..='9')
    and version.bytes.all(byte => version_bytes.has(byte))
}

fn is_powershell(line: Str) -> Bool {
  (before, some(_)) = line.cut('>') else return false
  folder = before.strip_prefix("PS ") else return before == "PS"
  folder.is_empty() or folder.starts_with("/") or folder.get(1) == ':'
}

expect find("PS> ls")?.size == 3 and find("PS /home> ls")?.size == 9 and find("PS see <a>") is none
expect find("$ ls")?.size == 1 and find("$")?.size == 1
expect find("ann@shell:~/app (demo)$ ls")?.size == 23 and find("[root@host ~]# ls")?.size == 14
expect find("% ls")?.kind == :percent and find("(a) %") == Prompt { size: 5, kind: :percent }

expect ["$HOME/x", "# ls", "> ls", " $ ls", "ann@example.com: 5$ due"].all(
  line => find(line) is none
)
