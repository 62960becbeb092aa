x,y,count
5,5,2
5,15,3
5,25,3
5,35,7
15,5,4
15,15,13
15,25,14
15,35,12
25,5,6
25,15,6
25,25,11
25,35,5
35,5,11
35,15,2
35,25,11
35,35,3
45,5,12
45,15,4
45,25,8
45,35,12
55,5,8
55,15,14
55,25,13
55,35,10
65,5,7
65,15,10
65,25,9
65,35,10
75,5,6
75,15,2
75,25,2
75,35,7
85,5,9
85,15,7
85,25,8
85,35,8
95,5,10
95,15,4
95,25,10
95,35,4
