route,from,to,fare,minutes,wait
T1,Khayelitsha,Cape Town,27.00,55,6
T1,Cape Town,Khayelitsha,27.00,55,8
T2,Khayelitsha,Bellville,21.00,35,8
T2,Bellville,Khayelitsha,21.00,35,12
T3,Khayelitsha,Mitchells Plain,12.00,15,5
T3,Mitchells Plain,Khayelitsha,12.00,15,5
T4,Khayelitsha,Wynberg,26.00,50,25
T4,Wynberg,Khayelitsha,26.00,50,27
T5,Khayelitsha,Nyanga,12.50,15,5
T5,Nyanga,Khayelitsha,12.50,15,9
T6,Mitchells Plain,Cape Town,25.00,45,8
T6,Cape Town,Mitchells Plain,25.00,45,8
T7,Mitchells Plain,Wynberg,18.00,30,7
T7,Wynberg,Mitchells Plain,18.00,30,9
T8,Mitchells Plain,Bellville,20.00,35,12
T8,Bellville,Mitchells Plain,20.00,35,16
T9,Nyanga,Cape Town,20.00,35,6
T9,Cape Town,Nyanga,20.00,35,6
T10,Nyanga,Wynberg,13.00,30,15
T10,Wynberg,Nyanga,13.00,30,17
T11,Nyanga,Gugulethu,9.00,8,4
T11,Gugulethu,Nyanga,9.00,8,8
T12,Nyanga,Bellville,17.00,25,10
T12,Bellville,Nyanga,17.00,25,10
T13,Gugulethu,Athlone,11.00,15,9
T13,Athlone,Gugulethu,11.00,15,11
T14,Langa,Cape Town,15.00,20,7
T14,Cape Town,Langa,15.00,20,11
T15,Langa,Athlone,10.00,10,10
T15,Athlone,Langa,10.00,10,10
T16,Langa,Bellville,16.00,25,14
T16,Bellville,Langa,16.00,25,16
T17,Athlone,Mowbray,10.50,12,5
T17,Mowbray,Athlone,10.50,12,9
T18,Mowbray,Cape Town,11.00,15,3
T18,Cape Town,Mowbray,11.00,15,3
T19,Mowbray,Claremont,10.00,12,3
T19,Claremont,Mowbray,10.00,12,5
T20,Claremont,Wynberg,9.00,8,3
T20,Wynberg,Claremont,9.00,8,7
T21,Wynberg,Cape Town,17.00,45,4
T21,Cape Town,Wynberg,17.00,45,4
T22,Wynberg,Hout Bay,16.00,25,12
T22,Hout Bay,Wynberg,16.00,25,14
T23,Wynberg,Retreat,11.00,15,6
T23,Retreat,Wynberg,11.00,15,10
T24,Cape Town,Sea Point,10.00,12,4
T24,Sea Point,Cape Town,10.00,12,4
T25,Cape Town,Hout Bay,20.00,35,15
T25,Hout Bay,Cape Town,20.00,35,17
T26,Cape Town,Bellville,20.00,40,5
T26,Bellville,Cape Town,20.00,40,9
T27,Bellville,Delft,14.00,20,7
T27,Delft,Bellville,14.00,20,7
T28,Delft,Nyanga,12.00,15,11
T28,Nyanga,Delft,12.00,15,13
T1 Express,Khayelitsha,Cape Town,34.00,35,10
T29,Delft,Cape Town,24.00,40,15
