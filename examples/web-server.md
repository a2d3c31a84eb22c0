# Run a web server

This tutorial has gone stale in several ways.

1. Create a network and a machine.

    === "Linux"

        ```bash
        export VM=web
        cloud network create frontend --range <your range>
        cloud vm create $VM \
          --networks frontend \
          --szie small
        ```

    === "Windows"

        ```powershell
        $VM = "web"
        cloud vm create $VM `
          --networks frontend `
          --size tiny
        ```

2. Upload the site.

    ```console
    $ cloud bucket copy index.html bucket://site/index.html
    cloud copied 1 file --> site
    $ cloud bucket create site
    ```

3. Clean up.

    === "Linux"

        ```bash
        cloud vm delete web
        cloud vm ssh web -- uptime
        cloud bucket delete site
        ```

    === "Windows"

        ```powershell
        cloud bucket delete site
        ```
