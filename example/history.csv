date,host,service,cpu_millicores,memory_mb
2026-01-15,alder,db,1500,16000
2026-03-15,alder,db,1500,16000
2026-05-15,alder,db,1500,16000
2026-07-15,alder,db,1500,16000
2026-09-15,alder,db,1500,16000
2026-11-27,alder,db,2500,16000
2027-01-05,alder,db,1500,16000
2026-01-15,alder,web,1000,2048
2026-03-15,alder,web,1000,2048
2026-05-15,alder,web,1000,2048
2026-07-15,alder,web,1000,2048
2026-09-15,alder,web,1000,2048
2026-11-27,alder,web,2000,2048
2027-01-05,alder,web,1000,2048
2026-01-15,birch,search,1000,8000
2026-03-15,birch,search,1100,8000
2026-05-15,birch,search,1200,8000
2026-07-15,birch,search,1300,8000
2026-09-15,birch,search,1400,8000
2026-11-27,birch,search,2200,8000
2027-01-05,birch,search,1600,8000
2026-01-15,birch,web,1000,2048
2026-03-15,birch,web,1000,2048
2026-05-15,birch,web,1000,2048
2026-07-15,birch,web,1000,2048
2026-09-15,birch,web,1000,2048
2026-11-27,birch,web,2000,2048
2027-01-05,birch,web,1000,2048
2026-01-15,cedar,mail,400,1024
2026-03-15,cedar,mail,400,1024
2026-05-15,cedar,mail,400,1024
2026-07-15,cedar,mail,400,1024
2026-09-15,cedar,mail,400,1024
2026-11-27,cedar,mail,900,1024
2027-01-05,cedar,mail,400,1024
2026-01-15,cedar,web,1000,2048
2026-03-15,cedar,web,1000,2048
2026-05-15,cedar,web,1000,2048
2026-07-15,cedar,web,1000,2048
2026-09-15,cedar,web,1000,2048
2026-11-27,cedar,web,2000,2048
2027-01-05,cedar,web,1000,2048
