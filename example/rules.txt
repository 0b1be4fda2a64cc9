program = Alder Water Lead Pipe Program
phone = 555-0100
address = 1 Waterworks Rd, Alder, OH 44001

# Calendar days before a job's first day
consent_days = 45
consent_return_days = 14
shutoff_days = 14
hanger_days = 3

# Calendar days after its last day
follow_up_days = 1

filter_months = 6
tell_landlords = yes
neighbor_distance = 2
holidays = 2027-01-18; 2027-02-15

consent_wording = The work is free, and we will repair any lawn or paving that we dig up.
follow_up_wording = Call us for a free filter pitcher and a free water test.
