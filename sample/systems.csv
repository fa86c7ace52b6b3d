name,zone,hours
auth-gateway,America/New_York,Sun 17:00-21:00; Tue-Thu 15:00-17:00
billing-db,Europe/Berlin,Sat 22:00-Mon 04:00; Mon-Fri 21:00-23:30
billing-web,Europe/London,daily 20:00-05:00
build-farm,America/Los_Angeles,Fri 18:00-Mon 06:00; Wed 12:00-15:00
data-warehouse,UTC,Sat-Sun 00:00-24:00; Mon 00:00-03:00
edge-cache,America/Sao_Paulo,all week
mail-relay,Asia/Kolkata,daily 01:00-07:00
order-queue,Asia/Tokyo,Mon 06:00-12:00; Wed-Thu 04:00-07:00
payroll,America/Chicago,Sat 08:00-14:00
search-index,Australia/Sydney,Mon 05:00-13:00; Thu 06:00-09:00
