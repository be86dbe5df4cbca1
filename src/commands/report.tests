// What the report counts.
import server/scenarios
import ../main { create, open_returns, output, reported, with_machine, with_table }

test "the report counts the reads that were made and saved" with scenarios {
  with_table(() => {
    _ = output("db submit {open_returns}")
    _ = output("db run --reads 1")
    _ = output("db submit 'total count where status = open and fee > 100'")
    _ = output("db submit 'list client where id = 7' --wait-limit 0")
    _ = output("db submit 'list client where id = 1'")
    _ = output("db cancel 4")
    expect output("db run --trace")
      == "page 3 for 1, 2, 3 (query 3 was overdue)\npage 1 for 1, 2\npage 2 for 1, 2\npage 0 for 2\n"

    // The canceled query's index reads are a cost, and the pages that it skipped aren't a saving.
    expect output("db report") == """
      queries answered                    3
      page reads                          5
        for overdue queries               1
      index reads                         4
      reads if each query scanned alone  12
      reads saved                         3
        by sharing                        4
        by indexes                       -1
        by limits                         0
      comparisons evaluated on a page    10
      comparisons reused                  3

      """
  })
}

test "a total by groups, a list and an overdue search share a scan, and the report says so"
    with scenarios {
  rows = """
    status,id,due,client,fee
    open,1,2027-04-15,"Acme, Inc.",120
    filed,2,2027-03-15,Birch LLC,900.5
    open,3,2027-03-15,Cedar Co,50.00
    review,4,2027-04-15,Dune Ltd,50.01
    filed,5,2027-01-31,Elm Trust,45
    open,6,2027-10-15,Fir Farm,200.25
    review,7,2027-02-15,Gate Shop,150
    Open,8,2027-04-15,Hill Shop,75

    """
  total = "'total count, sum(fee), min(due), max(client) by status where fee > 50'"
  with_machine(() => {
    expect output(create) == ""
    expect output("db load -", rows) == "loaded 8 rows\n"
    expect output("db submit {total} 'list id where fee > 50 and status = open'") == "1\n2\n"
    expect output("db run --reads 1 --trace") == "page 0 for 1, 2\n"
    expect output("db submit 'list client where id = 1' --wait-limit 2") == "3\n"
    expect output("db run --trace")
      == "page 1 for 1, 2\npage 2 for 1, 2\npage 0 for 3 (query 3 was overdue)\npage 3 for 1, 2\n"
    expect output("db answer 1") == """
      status,count,sum(fee),min(due),max(client)
      Open,1,75.00,2027-04-15,Hill Shop
      filed,1,900.50,2027-03-15,Birch LLC
      open,2,320.25,2027-04-15,Fir Farm
      review,2,200.01,2027-02-15,Gate Shop

      """
    expect output("db report") == """
      queries answered                    3
      page reads                          5
        for overdue queries               1
      index reads                         2
      reads if each query scanned alone  12
      reads saved                         5
        by sharing                        4
        by indexes                        1
        by limits                         0
      comparisons evaluated on a page     9
      comparisons reused                  4

      """
  })
}

test "a look in an index that saves nothing is reported as a cost" with scenarios {
  with_table(() => {
    _ = output("db ask 'total count where id > 2'")
    expect reported("index reads") == 1 and reported("reads saved") == -1
  })
}

test "the report tells the pages that limits spared from those that indexes skipped"
    with scenarios {
  with_table(() => {
    _ = output("db load queue.csv")
    _ = output("db submit 'list id limit 1' 'list id where id = 1 limit 1' 'list id limit 0'")
    expect output("db run --batch 1 --trace") == "page 0 for 1, 2\n"
    expect output("db status").contains("2   done   index  1/2")
    expect output("db report") == """
      queries answered                    3
      page reads                          1
        for overdue queries               0
      index reads                         4
      reads if each query scanned alone  24
      reads saved                        19
        by sharing                        1
        by indexes                        2
        by limits                        16
      comparisons evaluated on a page     1
      comparisons reused                  0

      """
  })
}
