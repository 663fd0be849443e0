# What the table scripts share. With no #! line, this isn't run as a test.

# The scripts find a cell's neighbors by these.
rpm_step=500
kpa_step=15

# Prints one of the examples, with 16 speeds and 16 loads.
full_size_setup() {
  sed -e "s/\"speeds_rpm\": \[.*\]/\"speeds_rpm\": [$(seq -s, 500 $rpm_step 8000)]/" \
    -e "s/\"loads_kpa\": \[.*\]/\"loads_kpa\": [$(seq -s, 20 $kpa_step 245)]/" \
    "$(dirname "$0")/../examples/$1"
}

# Prints the cells of engine.json's table, and keeps standard error in the file `messages`. High
# boost at low speed knocks at every angle, so some cells are marked, and the exit code is 1.
list_cells() {
  code=0
  "$PROGRAM" build engine.json --format cells "$@" 2> messages || code=$?
  test "$code" = 1
}

# Runs an awk program on the rows of CSV files, and fails if one of its checks does. The program
# reads a column by its heading, as in `field("status")`. A file's heading isn't one of its rows.
check_rows() {
  program=$1
  shift
  awk -F, -v rpm_step=$rpm_step -v kpa_step=$kpa_step '
    function check(holds, rule) { if (!holds) { print rule ": " subject; failed = 1 } }
    function column(name) {
      check(name in columns, "there is a column " name)
      return columns[name]
    }
    function field(name) { return $(column(name)) }

    # The key of the cell that is this many speeds and loads below the current row.
    function place(speeds, loads) {
      return (field("speed_rpm") - speeds * rpm_step) "," (field("load_kpa") - loads * kpa_step)
    }

    { subject = $0 }
    FNR == 1 { split("", columns); for (at = 1; at <= NF; at++) columns[$at] = at; next }
    '"$program"'
    END { exit failed }
  ' "$@"
}
