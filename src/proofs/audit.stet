// Why having no findings is the same as saying just what the label says.
part of audit

proof fn exact_means_no_finding(label: Label, store: Store, declared: [Declaration]) {
  claim says_exactly(label, store, declared)
    == every finding: Finding { not is_true(label, store, declared, finding) }

  if every finding: Finding { not is_true(label, store, declared, finding) } {
    prove every topic: Topic {
      not is_true(label, store, declared, Finding { topic, problem: :missing })
        and not is_true(label, store, declared, Finding { topic, problem: :missing_link })
        and not is_true(label, store, declared, Finding { topic, problem: :needless })
        and not is_true(label, store, declared, Finding { topic, problem: :needless_link })
        and not is_true(label, store, declared, Finding { topic, problem: :missing_sharing })
        and not is_true(label, store, declared, Finding { topic, problem: :needless_sharing })
        and not is_true(label, store, declared, Finding { topic, problem: :missing_tracking })
        and not is_true(label, store, declared, Finding { topic, problem: :needless_tracking })
        and not is_true(label, store, declared, Finding { topic, problem: :repeated })
    }
  }
}
