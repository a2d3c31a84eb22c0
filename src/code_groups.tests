// Groups in which each code block is a tab.
import ./testing { findings_in }

test "a code group's blocks are alternatives, and their labels link groups" {
  source = """
    <CodeGroup>

    ```bash Linux
    cloud vm create web
    ```

    ```powershell title="Windows"
    cloud vm create web
    cloud vm create db
    ```

    </CodeGroup>

    ::: code-group

    ```sh [Linux]
    cloud vm delete web
    ```

    ```powershell [Windows]
    cloud vm delete db
    ```

    :::
    """
  expect findings_in(source)
    == [`8:17: vm "web" is billable, and is never deleted (tabs: Windows) [left-behind]`]
}
