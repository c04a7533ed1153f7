import ./server { Plan }

// At the planned pace, this is a little more than two hours can hold.
pub const plans: List<Plan> = [
  Plan { name: "web-01", patch: 6, rollback: 3 },
  Plan { name: "web-02", patch: 6, rollback: 3 },
  Plan { name: "web-03", patch: 6, rollback: 3 },
  Plan { name: "api-01", patch: 8, rollback: 4 },
  Plan { name: "api-02", patch: 8, rollback: 4 },
  Plan { name: "cache-01", patch: 5, rollback: 2 },
  Plan { name: "queue-01", patch: 9, rollback: 4 },
  Plan { name: "search-01", patch: 11, rollback: 5 },
  Plan { name: "db-replica", patch: 13, rollback: 7 },
  Plan { name: "db-primary", patch: 18, rollback: 10 },
  Plan { name: "mail-01", patch: 7, rollback: 3 },
  Plan { name: "bastion", patch: 4, rollback: 2 },
]
