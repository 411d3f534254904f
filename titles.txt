무한도전
런닝맨
나 혼자 산다
놀면 뭐하니?
1박 2일
도전 골든벨
정도전
도깨비
대장금
달의 연인
닭강정
괜찮아, 사랑이야
꽃보다 남자
사랑의 불시착
응답하라 1988
오징어 게임
이상한 변호사 우영우
한국인의 밥상
전국노래자랑
뽀롱뽀롱 뽀로로
SNL 코리아
KBS 뉴스 9
SKY 캐슬
Pokémon
