title,version,artists,album,length,explicit
Afterglow Avenue,Album version,Tomo Reyes; The Lido Kids,Departures,3:37,no
Afterglow Avenue,Radio edit,Tomo Reyes,,2:58,no
Afterglow Avenue,Live,Tomo Reyes; The Lido Kids,Live at the Union,7:40,no
Apricot Sky,Original,Inés Okafor,Allotment,3:44,no
Bad Influence,Album version,Velour Riot,Detention,3:40,yes
Bad Influence,Radio edit,Velour Riot,Detention,3:12,no
Borrowed Bicycle,Original,The Paper Boats,Towpath,3:05,no
Cold Chips,Original,Bus Replacement Service,Rail Works,2:44,no
Deadline Extension,Original,The Overdue,Short Loan,2:18,yes
Fog Machine,Original,Velvet Antler,Undergrowth,5:02,no
"Goodnight, Car Park",Original,Doctor Pigeon,Crumbs,4:03,no
Harbour Lights,Original,Saltmarsh,Estuary,4:05,no
Heron,Original,Wren Adeyemi,Field Notes,3:29,no
Heron,Extended mix,Wren Adeyemi,,9:14,no
Kettle Logic,Original,Doctor Pigeon,Crumbs,2:57,no
Last Orders,Original,Bus Replacement Service,Rail Works,3:02,yes
Library Fines,Original,The Overdue,Short Loan,3:09,no
Long Way Round,Original,Halcyon Drive,Ring Road,6:12,no
Low Tide Disco,Original,Saltmarsh,Estuary,4:26,no
Marigold,Original,Inés Okafor,Allotment,3:35,no
Neon Orchard,Album version,Mara Voss,Glasshouse,3:48,no
Neon Orchard,Acoustic,Mara Voss,,3:15,no
Night Swimming Club,Original,Juno Park; Oru,Deep End,4:15,no
Northbound,Original,Ada Quill,Sleeper Train,4:31,no
Paper Lanterns,Original,The Lido Kids,Shallow End,3:21,no
Pocket Money,Original,The Lido Kids,,2:51,no
Porch Light,Original,Ada Quill,Sleeper Train,3:58,no
Rent Day,Original,Kid Meridian,Overdraft,3:17,yes
Satsuma,Original,Juno Park,Deep End,3:26,no
Seagull Summer,Original,Saltmarsh,Estuary,4:30,no
Slow Satellite,Original,Kid Meridian; Mara Voss,Overdraft,4:12,no
Small Hours,Original,Oru,,2:20,no
Sodium Light,Original,Halcyon Drive,Ring Road,4:08,no
Static Bloom,Original,Velvet Antler,Undergrowth,4:40,no
Tin Roof Choir,Original,Moth Committee,Minutes,3:45,no
Window Seat,Original,Tomo Reyes,Departures,3:54,no
Winter Tomatoes,Original,Mara Voss,Glasshouse,3:33,no
