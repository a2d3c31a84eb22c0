{
  "name": "cloud",
  "resources": {
    "group": {},
    "network": { "existing": ["default"] },
    "vm": { "billable": true, "inside": "group" },
    "snapshot": { "billable": true, "inside": "vm" },
    "bucket": { "billable": true }
  },
  "options": [
    { "name": "--help", "aliases": ["-h"], "takes": "nothing", "means": "help" },
    { "name": "--dry-run", "takes": "nothing", "means": "dry_run" },
    { "name": "--quiet", "aliases": ["-q"], "takes": "nothing" },
    { "name": "--color", "takes": "optional", "choices": ["always", "never"] },
    { "name": "--output", "aliases": ["-o"], "choices": ["json", "table", "id"] }
  ],
  "commands": {
    "login": {},
    "group": {
      "commands": {
        "create": { "arguments": [{ "name": "NAME", "required": true, "resource": "group", "action": "ensures" }] },
        "use": { "arguments": [{ "name": "NAME", "required": true, "resource": "group", "action": "selects" }] },
        "delete": { "arguments": [{ "name": "NAME", "required": true, "resource": "group", "action": "deletes" }] }
      }
    },
    "network": {
      "commands": {
        "create": {
          "arguments": [{ "name": "NAME", "required": true, "resource": "network", "action": "creates" }],
          "options": [{ "name": "--range", "required": true }]
        },
        "delete": { "arguments": [{ "name": "NAME", "required": true, "resource": "network", "action": "deletes" }] }
      }
    },
    "vm": {
      "aliases": ["instance"],
      "options": [{ "name": "--group", "aliases": ["-g"], "resource": "group" }],
      "commands": {
        "create": {
          "arguments": [{ "name": "NAME", "required": true, "resource": "vm", "action": "creates" }],
          "options": [
            { "name": "--size", "aliases": ["-s"], "choices": ["small", "medium", "large"] },
            { "name": "--disk-type", "choices": ["HDD", "FAST_SSD"] },
            { "name": "--cpus", "integer": true, "conflicts": ["--size"] },
            { "name": "--flavor", "deprecated": "use --size" },
            { "name": "--networks", "resource": "network", "separator": "," },
            { "name": "--tags", "takes": "many" },
            { "name": "--label", "repeatable": true }
          ]
        },
        "list": {},
        "start": { "arguments": [{ "name": "NAME", "required": true, "resource": "vm" }] },
        "boot": {
          "deprecated": "use cloud vm start",
          "arguments": [{ "name": "NAME", "required": true, "resource": "vm" }]
        },
        "ssh": {
          "arguments": [
            { "name": "NAME", "required": true, "resource": "vm" },
            { "name": "COMMAND", "takes": "many" }
          ]
        },
        "snapshot": {
          "arguments": [
            { "name": "VM", "required": true, "resource": "vm" },
            { "name": "NAME", "required": true, "resource": "snapshot", "action": "creates" }
          ]
        },
        "delete": {
          "arguments": [{ "name": "NAME", "required": true, "takes": "many", "resource": "vm", "action": "deletes" }]
        }
      }
    },
    "bucket": {
      "commands": {
        "create": { "arguments": [{ "name": "NAME", "required": true, "resource": "bucket", "action": "creates" }] },
        "copy": {
          "arguments": [
            { "name": "FROM", "required": true, "resource": "bucket", "prefix": "bucket://" },
            { "name": "TO", "required": true, "resource": "bucket", "prefix": "bucket://" }
          ]
        },
        "delete": { "arguments": [{ "name": "NAME", "required": true, "resource": "bucket", "action": "deletes" }] }
      }
    }
  }
}
