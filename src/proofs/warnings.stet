// Why one kind of warning still keeps its rule once the other kinds are listed with it.
part of warnings

proof fn salary_stays_flagged(few: [Warning], all: [Warning], tables: Tables, case: Case) {
  require rules.flags_missing_salary(few, tables, case), every warning in few { all.has(warning) }

  claim rules.flags_missing_salary(all, tables, case)
}
