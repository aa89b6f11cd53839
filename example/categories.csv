category,parent,rank,role
working,,,
hauling,working,90,working
waiting,,,
on_mine,waiting,,
blasting,on_mine,10,mine_stop
crane,on_mine,11,mine_wait
access,on_mine,12,mine_wait
parts,waiting,30,contractor_wait
no_operator,waiting,80,standby
unrecorded,waiting,99,unrecorded
broken,,,
accident,broken,20,damage
breakdown,broken,,
engine,breakdown,40,repair
tyres,breakdown,41,repair
undiagnosed,breakdown,60,repair
service,broken,50,service
